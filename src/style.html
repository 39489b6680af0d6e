<style>
  :root { color-scheme: light dark; font: 16px/1.5 system-ui, sans-serif; }
  body { max-width: 64rem; margin: 2rem auto; padding: 0 1rem; }
  h2 { margin-top: 2rem; }
  table { width: 100%; border-collapse: collapse; font-variant-numeric: tabular-nums; }
  th, td { padding: 0.4rem 0.6rem; border-bottom: 1px solid #8884; text-align: left; }
  form { display: flex; flex-wrap: wrap; gap: 0.75rem; align-items: end; }
  table + form { margin-top: 1rem; }
  label { display: grid; }
  input, select, button { font: inherit; }
  code { overflow-wrap: anywhere; }
  .number { text-align: right; }
  .published { color: light-dark(#166534, #86efac); font-weight: 600; }
  .refused, .withdrawn { color: light-dark(#9a3412, #fdba74); }
  .withdrawn { max-width: 20rem; margin: 0; overflow-wrap: anywhere; }
</style>

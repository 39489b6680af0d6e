a±»vc¡*˜ÀÚÊ¼S@`¤_ÂP7€Ë[x÷ü¤nªz”$
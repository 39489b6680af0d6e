
3057192854 5302 6 2 2686

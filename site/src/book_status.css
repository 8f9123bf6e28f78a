.book-status { display: flex; align-items: center; gap: 0.4rem; font-size: 0.9rem }

<svg xmlns="http://www.w3.org/2000/svg" viewBox="0 0 32 32"><circle cx="11" cy="16" r="10" fill="#f5b342"/><circle cx="21" cy="16" r="10" fill="#4aa8a8" opacity=".8"/></svg>

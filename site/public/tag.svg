<svg xmlns="http://www.w3.org/2000/svg" viewBox="0 0 32 32"><path d="M16 1a5 5 0 0 1 5 5v3l7 6v13a3 3 0 0 1-3 3H7a3 3 0 0 1-3-3V15l7-6V6a5 5 0 0 1 5-5z" fill="#f6c945"/><circle cx="16" cy="6" r="2" fill="#3a2414"/><path d="M12 18v9M20 18v9" stroke="#3a2414" stroke-width="3" stroke-linecap="round"/></svg>

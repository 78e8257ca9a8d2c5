<svg xmlns="http://www.w3.org/2000/svg" viewBox="0 0 32 32"><rect width="32" height="32" rx="7" fill="#b3402a"/><path d="M4 25 13 8l5 9 3-4 7 12Z" fill="#fff"/></svg>

<svg xmlns="http://www.w3.org/2000/svg" viewBox="0 0 32 32"><circle cx="16" cy="16" r="15" fill="#ffcf5a"/><path d="M19 4 8 18h7l-2 10 11-14h-7z" fill="#141020"/></svg>

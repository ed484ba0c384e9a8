<svg xmlns="http://www.w3.org/2000/svg" viewBox="0 0 32 32"><rect width="32" height="32" rx="7" fill="#12302b"/><path d="M4 21 28 17M13 4l3 24" stroke="#f6f1e4" stroke-width="3.5" stroke-linecap="round"/><circle cx="22" cy="10" r="4.5" fill="#ffd84d"/></svg>

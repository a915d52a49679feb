<svg xmlns="http://www.w3.org/2000/svg" viewBox="0 0 32 32"><rect x="10" y="5" width="12" height="9" rx="3" fill="#f0a63a"/><rect x="0" y="18" width="15" height="9" rx="3" fill="#1f7a62"/><rect x="17" y="18" width="15" height="9" rx="3" fill="#1f7a62"/></svg>

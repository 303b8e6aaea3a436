// The browser stores nothing, as when site data is blocked.
for (const area of ["localStorage", "sessionStorage"]) {
  Object.defineProperty(window, area, {
    get() { throw new DOMException("Access is denied for this document.", "SecurityError"); },
  });
}

:root {
  color-scheme: light dark;
  font: 1.0625rem/1.5 system-ui, sans-serif;
  --paper: #faf7f2;
  --ink: #26221f;
  --muted: #625b54;
  --accent: #2f5d50;
  --warning: #9c2f24;
  color: var(--ink);
  background: var(--paper);
}

@media (prefers-color-scheme: dark) {
  :root {
    --paper: #1c1a18;
    --ink: #f1ece5;
    --muted: #b5aca2;
    --accent: #9fd3c1;
    --warning: #f2a79e;
  }
}

* { box-sizing: border-box; }
body { margin: 0; }

/* A host or an address wraps, and is never cut off, since its end may be what gives it away. */
main, noscript {
  display: block;
  max-width: 32rem;
  margin: 0 auto;
  padding: 2.5rem 1.25rem;
  overflow-wrap: anywhere;
}

h1 { margin: 0 0 1rem; font-size: 1.6rem; line-height: 1.25; }
p { margin: 0 0 1rem; }
.caption { margin-bottom: 0.25rem; color: var(--muted); }
.address { font: 0.9rem/1.6 ui-monospace, monospace; word-break: break-all; }

form { margin-top: 1.5rem; }
[role=alert] { color: var(--warning); }

input {
  width: 100%;
  margin: 0.4rem 0;
  padding: 0.75rem;
  font: 1rem ui-monospace, monospace;
  color: inherit;
  background: transparent;
  border: 1px solid var(--muted);
  border-radius: 0.6rem;
}

.open, button {
  display: block;
  width: 100%;
  margin: 1.5rem 0 2rem;
  padding: 0.85rem;
  font: inherit;
  font-weight: 600;
  text-align: center;
  text-decoration: none;
  color: var(--paper);
  background: var(--accent);
  border: 0;
  border-radius: 0.6rem;
  cursor: pointer;
}

button:disabled { opacity: 0.5; cursor: default; }

:focus-visible { outline: 3px solid var(--accent); outline-offset: 2px; }

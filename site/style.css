@import "stet/look";

@palette { color: #8f2a1e; gray: warm; buttons: ink }

/* The page is a sheet of cream paper, whatever the device prefers. */
:root {
  color-scheme: only light;

  --paper: #f5ecd5;
  --paper-light: #fbf6e7;
  --paper-dark: #e9dcba;
  --black: #2b2118;
  --faded: #66553f;
  --red: #9a2418;
  --hairline: #c4b28a;

  --background: var(--paper);
  --card: var(--paper-light);
  --popover: var(--paper-light);
  --muted: var(--paper-dark);
  --secondary: var(--paper-dark);
  --accent: var(--paper-dark);
  --foreground: var(--black);
  --muted-foreground: var(--faded);
  --destructive: var(--red);
  --border: var(--hairline);
  --ring: light-dark(#5a4326, #c4b28a);
  --ring-foreground: light-dark(#fbf6e7, #2b2118);

  --radius: 2px;
  --font-size: 1rem;
  --font-sans: "Iowan Old Style", "Palatino Linotype", Palatino, "Book Antiqua", Georgia,
    "Liberation Serif", serif;
  --font-heading: var(--font-sans);
}

body {
  min-height: 100dvh;
  line-height: 1.35;
  box-shadow: inset 0 0 7rem #b48c3c40;
}

h1, h2, h3, p, figure { margin: 0 }

/* Each trick is printed in an ink of its own, in its column and on the plan. */
.ink-0 { --ink: #94600a }
.ink-1 { --ink: #2b5588 }
.ink-2 { --ink: #7d3570 }
.ink-3 { --ink: #4a6a22 }
.ink-4 { --ink: #146b6b }
.ink-5 { --ink: #a8431a }
.ink-6 { --ink: #54469a }
.ink-7 { --ink: #55524c }

.caps {
  font-size: 0.78rem;
  font-weight: 600;
  letter-spacing: 0.16em;
  text-transform: uppercase;
}

/* A heading with a rule running out from each side. */
.ruled {
  display: flex;
  align-items: center;
  gap: 0.75rem;
  white-space: nowrap;

  &::before, &::after {
    content: "";
    flex: 1;
    border-top: 1px solid var(--black);
  }
}

.aside {
  color: var(--faded);
  font-size: 0.92rem;
  font-style: italic;
}

/* A warning is amber, since red is for what's ruled out. */
.close-call {
  padding: 0.3rem 0.5rem;
  border-block: 1px solid;
  background: #e0a52633;
  color: #6b4200;
  font-weight: 600;
}

input[type="range"] {
  width: 100%;
  margin: 0;
}

/* Each criterion has a shading of its own, as in an engraved chart. */
.shade-surprise { background: currentColor }
.shade-reliability { background: repeating-linear-gradient(135deg, currentColor 0 1.2px, transparent 0 3.5px) }
.shade-reset { background: radial-gradient(currentColor 0.9px, transparent 1.1px) 0 0 / 4px 4px }
.shade-pocket { background: color-mix(in srgb, currentColor 30%, transparent) }

.swatch {
  display: inline-block;
  width: 0.7em;
  height: 0.7em;
  margin-right: 0.45em;
  border: 1px solid;
  color: var(--ink, var(--black));
  print-color-adjust: exact;
}

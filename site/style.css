@import "stet/look";

@palette { color: #1d4e89; gray: warm }

:root {
  --font-heading: "Iowan Old Style", Charter, Georgia, "Times New Roman", serif;
  --radius: 6px;
}

h2 { font-family: var(--font-heading); }

.masthead {
  display: flex;
  flex-wrap: wrap;
  align-items: center;
  gap: 0.5rem 1rem;
  padding: 0.6rem 1.5rem;
  border-bottom: 1px solid var(--border);
}

.masthead h1 { display: flex; align-items: center; gap: 0.5rem; margin: 0; font-size: 1.3rem; }
.masthead h1 svg { color: var(--primary-text); }

.results { display: grid; grid-template-columns: minmax(0, 1fr); gap: 2.25rem; padding: 1rem 1.5rem 3rem; }

.results > section > header {
  display: flex;
  flex-wrap: wrap;
  align-items: center;
  justify-content: space-between;
  gap: 0.5rem;
  padding-bottom: 0.5rem;
  border-bottom: 2px solid var(--foreground);
}

.results > section > header h2 { margin: 0; font-size: 1.3rem; }

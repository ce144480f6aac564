ol, ul { list-style: none; margin: 0; padding: 0; }

li {
  display: flex;
  align-items: center;
  justify-content: space-between;
  gap: 1rem;
  margin: 0;
  padding: 0.65rem 0;
  border-bottom: 1px solid var(--border);
  break-inside: avoid;
}

li button { flex: none; }
p { margin: 0; overflow-wrap: anywhere; }
.caption, .reason { font: 1.05rem/1.45 var(--font-heading); }
.remark { font-style: italic; }
.shown, .remark { color: var(--muted-foreground); font-size: 0.8rem; }
.shown b { color: var(--primary-text); }

/* A block keeps a numeral on its name's line, and keeps in any direction mark that the name holds. */
.shown span { display: inline-block; margin-inline-end: 0.6rem; }

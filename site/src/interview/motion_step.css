select { flex: none; width: 9rem; }
select.moving { border-color: var(--primary); color: var(--primary-text); font-weight: 600; }

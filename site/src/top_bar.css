header {
  display: flex;
  flex-wrap: wrap;
  align-items: center;
  gap: 4px 10px;
  padding: 7px 14px;
  border-bottom: 1px solid var(--border);
}

.logo {
  display: grid;
  place-items: center;
  width: 28px;
  height: 28px;
  border-radius: 8px;
  background: var(--foreground);
  color: var(--background);
}

h1 { margin: 0; font-size: 16px }
p { margin: 0; color: var(--muted-foreground) }
.actions { display: flex; gap: 2px; margin-left: auto }

@media (width < 1100px) {
  p { display: none }
}

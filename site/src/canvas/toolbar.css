.toolbar { display: flex; flex-wrap: wrap; align-items: center; gap: 4px }
.toolbar .hint { margin-right: 4px }

@media (width < 500px) {
  .toolbar { flex: 1 0 100%; padding-bottom: 3px }
  .toolbar .hint { display: none }
  .toolbar button { flex: 1; padding-inline: 5px; font-size: 13px }
}

.view-buttons {
  position: absolute;
  bottom: 10px;
  left: 10px;
  display: grid;
  border: 1px solid var(--border);
  border-radius: 8px;
  background: var(--card);
}

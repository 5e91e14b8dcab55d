.toolbar { display: flex; flex-wrap: wrap; align-items: center; gap: 4px }
.toolbar .hint { margin-right: 4px }

.view-buttons {
  position: absolute;
  bottom: 10px;
  left: 10px;
  display: grid;
  border: 1px solid var(--border);
  border-radius: 8px;
  background: var(--card);
}

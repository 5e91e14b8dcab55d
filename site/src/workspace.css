.workspace { display: flex; flex-direction: column; height: 100% }
.surface { display: flex; flex: 1; flex-direction: column; min-height: 0; margin: 0; padding: 0 }

.tools {
  display: flex;
  flex-wrap: wrap;
  align-items: center;
  justify-content: space-between;
  gap: 4px 12px;
  min-height: 42px;
  padding: 3px 12px;
  border-bottom: 1px solid var(--border);
}

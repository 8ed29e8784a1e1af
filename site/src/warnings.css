.trouble {
  display: flex;
  justify-content: space-between;
  align-items: center;
  gap: 0.75rem;
  margin: 0 0.75rem 0.5rem;
  padding: 0.4rem 0.75rem;
  border: 1px solid #ff9d9280;
  border-radius: var(--radius);
  background: #1e1317;
  color: var(--parchment);
  font-size: 0.85rem;
  line-height: 1.3;
}

.trouble :global(button) { flex: none; padding-inline: 0.75rem }

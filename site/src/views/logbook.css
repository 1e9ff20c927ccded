.logbook { flex: none; font-size: 0.85rem }
.logbook :global(th), .logbook :global(td) { height: auto; padding: 0.3rem 0.5rem }

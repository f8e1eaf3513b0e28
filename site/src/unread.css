.alert { display: flex; flex-wrap: wrap; align-items: center; gap: 0.5rem 0.75rem; }

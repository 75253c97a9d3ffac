.sent-day { display: grid; gap: 0.4rem }
.reminded { display: flex; align-items: baseline; justify-content: space-between; gap: 0.5rem; font-size: 0.85rem }

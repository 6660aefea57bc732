.settings { display: flex; flex-wrap: wrap; align-items: end; gap: 0.6rem 0.9rem; margin-bottom: 1rem }

label { width: 9.5rem; gap: 0.15rem; font-size: 0.85rem; white-space: nowrap }

.buttons { display: flex; gap: 0.4rem; margin-left: auto }

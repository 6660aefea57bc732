.settings { display: flex; flex-wrap: wrap; align-items: end; gap: 0.6rem; margin-bottom: 0.5rem }

label { width: 9.2rem; gap: 0.15rem; font-size: 0.85rem; white-space: nowrap }

.buttons { display: flex; gap: 0.4rem; margin-left: auto }

.caution { display: flex; align-items: center; gap: 0.35rem; font-size: 0.86rem; color: #ffc861 }

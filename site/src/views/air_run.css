h2 { display: flex; margin: 0; align-items: center; gap: 0.4rem; font-size: 1.35rem; }

#true-leads { display: flex; flex-wrap: wrap; gap: 0.3rem 0.5rem; }
#true-leads .badge { font-size: 0.9rem; }

.finding { padding-inline-start: 0.75rem; border-inline-start: 4px solid light-dark(#c0392b, #f08a7e); }
.finding.good { border-color: light-dark(#2d8659, #6fcf9b); }

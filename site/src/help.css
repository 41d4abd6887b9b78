h2 { font-size: 1.6rem; outline: none; }
p, ol { margin: 0.7rem 0; color: var(--mist); }
ol { display: grid; gap: 0.5rem; padding-inline-start: 1.3rem; }
b { color: #fff; }
footer { margin-top: 0.8rem; text-align: end; }

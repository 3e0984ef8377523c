.ladder { display: grid; grid-template-columns: repeat(8, minmax(0, 1fr)); gap: 0.3rem; }

button {
  display: flex;
  flex-direction: column;
  gap: 0;
  align-items: center;
  justify-content: start;
  padding: 0.5rem 0.2rem;
  border: 1px solid transparent;
  border-radius: 10px;
  font-size: 0.8rem;
  line-height: 1.3;
  text-align: center;
}

button:hover { background: rgb(0 0 0 / 0.05); }
button[aria-pressed="true"] { border-color: var(--ink); background: white; }

.picture { width: 84%; height: auto; margin-bottom: 0.3rem; }
small { color: var(--muted-foreground); }

@media (width <= 40rem) {
  .ladder { grid-template-columns: repeat(4, minmax(0, 1fr)); }
}

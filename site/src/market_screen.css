.welcome {
  display: grid;
  grid-template-columns: repeat(auto-fit, minmax(min(19rem, 100%), 1fr));
  gap: 2rem 3rem;
  align-items: center;
  padding: clamp(1.25rem, 4vw, 3rem);
  border-radius: calc(var(--radius) * 2);
  background: linear-gradient(150deg, #0b2f4a, #11587c);
}
.welcome > .stack, .welcome h1 { color: #fff }
.welcome h1 { font-size: clamp(1.9rem, 4vw, 2.7rem); line-height: 1.1 }
.welcome p, .welcome li { color: #cfe4f1 }
.welcome ol { display: grid; gap: 0.9rem; margin: 0.5rem 0 0; padding-inline-start: 1.3rem }
.welcome strong { display: block; color: #fff }

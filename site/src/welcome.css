.welcome {
  display: grid;
  grid-template-columns: repeat(auto-fit, minmax(min(100%, 20rem), 1fr));
  place-content: center;
  align-items: center;
  gap: 2rem 4rem;
  max-width: 60rem;
  min-height: 100dvh;
  margin-inline: auto;
  padding: 1.5rem;
}

.name { display: flex; align-items: center; gap: .5rem; color: var(--primary-text); font-size: 1rem; font-weight: 700 }
.pitch { font-size: clamp(1.75rem, 4vw, 2.75rem); font-weight: 700; line-height: 1.1; letter-spacing: -.02em }

.example { display: grid; grid-template-columns: 3fr 2fr 3fr; gap: 2px }
.example span { display: grid; padding: .6rem; border-radius: .5rem; background: var(--helper); color: white; font-weight: 600; text-align: center }
.example small { color: inherit; font-weight: 400 }

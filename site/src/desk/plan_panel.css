.heading { display: flex; justify-content: space-between; align-items: baseline }
.heading span, p { font-size: 0.78rem }
ol { margin: 0.3rem 0 0; padding: 0; list-style: none }
li { display: flex; align-items: center; gap: 0.2rem; margin: 0; padding-block: 0.3rem; border-top: 1px solid var(--border) }
.details { flex: 1; min-width: 0; line-height: 1.3 }
.details :global(.prices) { font-size: 0.78rem }
.waiting { color: var(--muted-foreground) }

.place {
  flex: none;
  width: 1.3rem;
  margin-right: 0.35rem;
  border-radius: 50%;
  background: var(--plum);
  color: #fff;
  font: 700 0.78rem/1.3rem var(--font-sans);
  text-align: center;
  forced-color-adjust: none;
}

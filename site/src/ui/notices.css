.trouble {
  display: flex;
  align-items: center;
  gap: 0.625rem;
  padding: 0.625rem 0.75rem;
  border: 1px solid;
  border-radius: 8px;
  background: light-dark(#fff3f0, #3a1d1a);
  color: var(--refusal);
}

.trouble.warning { background: light-dark(#fff8e6, #362a12); color: light-dark(#8a5a00, #f2c661) }
.trouble.note { background: var(--background); color: var(--muted-foreground) }
.trouble p { flex: 1; margin: 0; font-size: 0.8125rem; line-height: 1.35; color: var(--foreground) }
.trouble small { max-width: 7rem; color: inherit }

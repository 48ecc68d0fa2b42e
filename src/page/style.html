<style>
  :root { color-scheme: light dark; --rain: #2f7fd1; --faint: #8884; }
  body { font: 16px/1.4 system-ui, sans-serif; max-width: 68rem; margin: 1.5rem auto; padding: 0 1rem; }
  header, form { display: flex; flex-wrap: wrap; gap: 0.75rem; align-items: end; }
  header { justify-content: space-between; align-items: center; }
  label { display: grid; font-size: 0.875rem; }
  input, button { font: inherit; padding: 0.3rem 0.6rem; }
  #storm { overflow-x: auto; }
  table { width: 100%; border-collapse: collapse; font-variant-numeric: tabular-nums; }
  th, td { padding: 0.4rem 0.6rem; text-align: right; border-bottom: 1px solid var(--faint); }
  th:first-child { text-align: left; }
  small { display: block; font-weight: normal; opacity: 0.7; }
  mark { padding: 0 0.3rem; white-space: nowrap; }
  svg { width: 12.5rem; height: 2.5rem; fill: var(--rain); border-bottom: 1px solid var(--faint); }
  [role="alert"] { padding: 0.5rem 0.75rem; background: #b3261e; color: white; }
</style>

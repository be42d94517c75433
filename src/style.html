<style>
  :root { color-scheme: light dark; font-family: system-ui, sans-serif; }
  main { max-width: 44rem; margin: 2rem auto; padding: 0 0.75rem; }
  table { width: 100%; border-collapse: collapse; font-variant-numeric: tabular-nums; }
  th, td { padding: 0.5rem 0.4rem; text-align: right; border-bottom: 1px solid #8884; }
  th:nth-child(2) { text-align: left; width: 45%; overflow-wrap: anywhere; }
  abbr { text-decoration: none; }
  .top { background: #2a82; }
</style>

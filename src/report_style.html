<style>
  body { font: 15px/1.5 system-ui, sans-serif; color: #1d2b36; max-width: 62rem; margin: 2rem auto; padding: 0 1rem; }
  h2 { margin-top: 2.2rem; border-bottom: 2px solid #1d2b36; }
  table { border-collapse: collapse; width: 100%; margin: 1rem 0; font-variant-numeric: tabular-nums; }
  th, td { text-align: left; padding: 0.25rem 0.6rem; border-bottom: 1px solid #d5dde3; }
  th { background: #eef2f5; vertical-align: bottom; }
  .confidential { background: #8c1d18; color: white; padding: 0.5rem 0.8rem; font-weight: bold; }
  .route:hover { stroke-width: 4; }
  figcaption { text-align: center; color: #4a5a66; }
</style>

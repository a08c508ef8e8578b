:root { color-scheme: light dark; --accent: light-dark(#0a6b3d, #6fd6a0); --rule: #8885; }
body { max-width: 48rem; margin: 0 auto; padding: 1rem; font: 1rem/1.5 system-ui, sans-serif; }
a, summary { color: var(--accent); }
nav { display: flex; flex-wrap: wrap; gap: 0.25rem 1rem; }
nav [aria-current] { color: inherit; font-weight: bold; text-decoration: none; }
section { margin-top: 1.5rem; padding-top: 1rem; border-top: 2px solid var(--accent); }
h2 { margin: 0; font-size: 1.25rem; }
address { font-style: normal; }
summary { cursor: pointer; }
.schedule { padding-left: 1.25rem; }
.towns { columns: 14rem; }
table { width: 100%; border-collapse: collapse; }
th, td { width: 50%; padding: 0.4rem 1rem 0.4rem 0; border-bottom: 1px solid var(--rule); text-align: left; vertical-align: top; }
td p { margin: 0 0 0.25rem; }
.hours { font-weight: bold; }
footer { margin-top: 2rem; font-size: 0.875rem; }
.guides h2 { font-size: 1rem; }
.guides ul { padding: 0; list-style: none; }
.guides li { padding: 0.4rem 0; border-top: 1px solid var(--rule); }
.guides b { display: block; }
.months { display: grid; grid-template-columns: repeat(auto-fill, minmax(14rem, 1fr)); gap: 1rem 1.5rem; align-items: start; }
.months table { table-layout: fixed; }
.months caption { font-weight: bold; text-align: left; }
.months th, .months td { width: auto; padding: 0; border: 0; text-align: center; overflow-wrap: anywhere; }
.months th { border-bottom: 1px solid var(--rule); font-weight: normal; }
.months a { display: block; padding: 0.4rem 0; }
.months abbr { text-decoration: none; }

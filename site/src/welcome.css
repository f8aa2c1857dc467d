.welcome { display: grid; grid-template-columns: repeat(auto-fit, minmax(min(20rem, 100%), 1fr)); gap: 2.5rem; place-content: center; align-items: center; max-width: 60rem; min-height: 100dvh; margin-inline: auto; padding: 1.5rem }
h1 { font-size: 2.5rem; line-height: 1.1 }
.welcome p { font-size: 1rem }
.emblem { width: 3rem; height: 3rem; color: var(--primary-text) }
.specimen { display: flex; flex-wrap: wrap; gap: .5rem; justify-content: space-between; padding: .75rem 1rem; border: 1px solid var(--border); border-inline-start: 5px solid var(--primary); border-radius: var(--radius); background: var(--card) }
ins { color: var(--destructive); font-weight: 600; text-decoration: none }

.steps { display: grid; grid-template-columns: repeat(auto-fit, minmax(15rem, 1fr)); gap: 1.5rem; max-width: none; padding: 0; list-style: none; counter-reset: step }
.steps li { margin: 0; color: var(--muted-foreground); counter-increment: step }
.steps li::before { content: counter(step); color: var(--primary-text); font: bold 1.75rem var(--font-heading) }
.steps b { display: block; margin-block: .25rem; color: var(--foreground) }

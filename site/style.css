@import "stet/look";

@palette { color: #0f766e; gray: warm }

:root {
  --radius: 0.6rem;
  --font-heading: "Iowan Old Style", "Palatino Linotype", Charter, Georgia, serif;
  --mono: ui-monospace, "SF Mono", Menlo, Consolas, "DejaVu Sans Mono", monospace;
  --paper: light-dark(#f7f5f0, #141413);
}

html, body { background: var(--paper) }

/* The frame */

.app { max-width: 82rem; margin-inline: auto; padding: 1.5rem clamp(0.75rem, 3vw, 2rem) 3rem }
.app main, .app [role=tabpanel] { padding: 0; outline: none }
.app :is(h1, h2, h3) { margin: 0; font-family: var(--font-heading) }
.app h2 { font-size: 1.35rem }

.masthead { display: flex; flex-wrap: wrap; gap: 1rem; align-items: center; justify-content: space-between; margin-bottom: 1.25rem }
.masthead h1 { display: flex; gap: 0.6rem; align-items: center; font-size: clamp(1.25rem, 5vw, 1.75rem) }
.masthead h1 svg { flex: none; width: 1.1em; height: 1.1em; color: var(--primary-text); rotate: 90deg }
.masthead .row { --gap: 0.25rem }
.masthead p { color: var(--muted-foreground) }

.app > .alert { margin-bottom: 1rem }

/* Parts that several stages share */

.panel { display: flex; flex-direction: column; gap: 0.75rem; min-width: 0; padding: 1rem; background: var(--card); border: 1px solid var(--border); border-radius: calc(var(--radius) * 1.4) }
.panel > header { display: flex; flex-wrap: wrap; gap: 0.5rem; align-items: center; min-height: 1.75rem }
.panel h3 { font-size: 1.1rem }
.hint { color: var(--muted-foreground); font-size: 0.85rem }
.code { font-family: var(--mono); font-size: 0.85rem; font-weight: 600 }
.panel.empty { align-items: center; margin-top: 1.5rem; padding-block: 3rem }

/* Lists are colored as shell scripts are, for the sake of their comments. A code keeps one color. */
.app { --code-number: var(--foreground); --code-type: var(--foreground); --code-constant: var(--foreground); --code-function: var(--foreground); --code-keyword: var(--foreground) }

.pair { display: grid; gap: 1rem; grid-template-columns: repeat(auto-fit, minmax(min(28rem, 100%), 1fr)); align-items: start }

/* The tones of src/core/tones.stet, each with a color for text, for lines and for a background */

.tone-carried { --tone: var(--primary-text); --tone-mark: light-dark(#1a9488, #3cc4b4); --tone-soft: var(--selected) }
.tone-waiting { --tone: var(--warning); --tone-mark: light-dark(#e0960b, #f2b33d); --tone-soft: var(--warning-soft) }
.tone-gained { --tone: light-dark(#6435c2, #c4adff); --tone-mark: light-dark(#8657e6, #a888f5); --tone-soft: light-dark(#f2edff, #2b2342) }
.tone-lost { --tone: var(--destructive); --tone-mark: light-dark(#dc4640, #f4756f); --tone-soft: var(--destructive-soft) }
.tone-outside { --tone: var(--muted-foreground); --tone-mark: light-dark(#b5b0a8, #66625c); --tone-soft: var(--muted) }

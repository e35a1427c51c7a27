@import "stet/look";

@palette { color: #1f6b55; gray: warm }

:root {
  --font-heading: "Iowan Old Style", "Palatino Linotype", Palatino, Georgia, "Liberation Serif", serif;
  --wall: light-dark(#f1e8d6, #191b1a);
  --slate: #1f3a34;
  --chalk: #f1f0e4;
  --paper: #fbf7ea;
  --ink: #2c2a26;
  --gold: #ffcf4d;
  --red: #d9402f;
  --sky: #8fd3f4;
}

:root, body { background: var(--wall) }

.school {
  max-width: 88rem;
  margin: 0 auto;
  padding: 1rem 1.5rem 1.5rem;
}

.masthead {
  display: flex;
  flex-wrap: wrap;
  align-items: center;
  justify-content: space-between;
  gap: 0.75rem 1.5rem;
  margin-bottom: 1rem;
}

.masthead h1 { margin: 0; font-size: 2rem; line-height: 1.1; letter-spacing: -0.01em }
.masthead h1 em { color: light-dark(#b5321f, #ff8f7d) }
.masthead hgroup p { margin: 0; color: var(--muted-foreground) }

.blackboard {
  color: var(--chalk);
  background:
    radial-gradient(ellipse 40% 30% at 22% 28%, #ffffff0d, transparent),
    radial-gradient(ellipse 35% 40% at 78% 75%, #ffffff0a, transparent),
    var(--slate);
  border: 10px solid #a9743f;
  border-color: #b98350 #a9743f #8d5c2d;
  border-radius: 12px;
  box-shadow: inset 0 0 24px #0007, 0 6px 18px #0003;
}

.desk {
  display: flex;
  flex-wrap: wrap;
  align-items: center;
  gap: 0.5rem 1.25rem;
  min-height: 6.25rem;
  margin-top: 0.875rem;
  padding: 0.625rem 1.125rem;
  background: var(--card);
  border-radius: 12px;
  box-shadow: 0 1px 4px #0002;
}

.desk .caption { flex: 1 1 16rem }
.desk h3 { margin: 0; font-size: 1.25rem }
.desk p { margin: 0.125rem 0 0; font-size: 0.95rem; line-height: 1.35 }
.desk .buttons { display: flex; flex-wrap: wrap; gap: 0.375rem }
.desk .hinted { outline: 3px solid var(--gold); outline-offset: 1px }
.thinking { animation: ponder 0.8s infinite alternate }

@keyframes ponder { to { opacity: 0.45 } }

.controls { display: flex; flex-wrap: wrap; align-items: center; gap: 0.5rem 1rem }
.choice { display: flex; align-items: center; gap: 0.5rem; font-weight: 500 }
.choice select { width: auto }

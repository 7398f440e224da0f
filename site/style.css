@import "stet/look";

@palette { color: #4b46c8; gray: cool }

:root {
  --radius: 10px;
  --font-size: 15px;
}

body { background: var(--sidebar) }
.shell > header { background: var(--card) }
main.flow { max-width: 76rem }
main.for-client { max-width: 50rem }

.doorway { width: min(25rem, 100% - 2rem); margin: 14vh auto 2rem; --gap: 1.25rem }
.doorway .brand {
  display: flex; align-items: center; gap: .5rem;
  color: var(--primary-text); font-size: 1.2rem; font-weight: 650; text-decoration: none;
}
.short-form { max-width: 28rem }

.signed-out { visibility: hidden }
.sign-in-again { width: 26rem; border: 0; background: none; box-shadow: none }
.sign-in-again[open] { display: grid; gap: 1rem }
.sign-in-again > .row { order: -1 }
.sign-in-again::backdrop { background: var(--background) }

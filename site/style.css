@import "stet/look";

/* The red of a running track. */
@palette { color: #c8442a; gray: warm }

:root { --runs-small: #e8772e; --runs-large: #2f8fd6 }

.account-link { text-decoration: none }
.short-form { max-width: 28rem }

/* One that's opened from a table would otherwise be aligned as its cell is. */
dialog { text-align: start }

.sign-in { width: 100%; max-width: 24rem; margin-inline: auto }
.signed-out { visibility: hidden }
.sign-in-again { width: 26rem; border: 0; background: none; box-shadow: none }
.sign-in-again[open] { display: grid; gap: 1rem }
.sign-in-again > .row { order: -1 }
.sign-in-again::backdrop { background: var(--background) }

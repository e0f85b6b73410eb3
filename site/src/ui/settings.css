/* The darker edge under each swatch hints at the board's thickness. */
.swatch { width: 2.25rem; height: 1.125rem; border: 1px solid rgb(0 0 0 / 28%); border-radius: 3px }
.swatch-white { background: #faf8f2 }
.swatch-kraft { background: #cda474; border-bottom-width: 2px }
.swatch-sage { background: #9db8a0; border-bottom-width: 3px }
.swatch-flute { background: #b98b58; border-bottom-width: 6px }

/* It hangs from the top, so that the field stays put while the preview comes and goes. */
.renaming { width: min(44rem, 94vw); max-width: none; margin-top: 8vh }
i, input:not([type="checkbox"]) { font-family: var(--font-serif); font-size: 1.2rem }
.preview { max-height: 42vh; overflow: auto }

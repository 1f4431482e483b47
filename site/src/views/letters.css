h3, p { margin: 0 }
ul { display: grid; grid-template-columns: repeat(5, 1fr); gap: 1rem 0.6rem; margin: 0; padding: 0 }
@media (min-width: 36rem) { ul { grid-template-columns: repeat(8, 1fr) } }
@media (min-width: 62rem) { ul { grid-template-columns: repeat(15, 1fr) } }

li { display: grid; gap: 0.35rem; align-content: start; text-align: center }
small { max-width: 3rem; margin-inline: auto; font-size: 0.8rem; line-height: 1.25; color: var(--muted-foreground) }
.stone { display: grid; grid-template-columns: 1fr 1fr; padding: 0.45rem 0.35rem; border-radius: 8px }
.hardly-noticed { box-shadow: 0 0 0 2px #c23b2b }
.untried .stone { opacity: 0.4 }
.gauge { height: 5px; overflow: hidden; border-radius: 3px; background: #8a6d4522 }
.gauge div { height: 100%; background: #c23b2b }

/* Forced colors paint no shadows or backgrounds. */
@media (forced-colors: active) {
  .hardly-noticed { outline: 2px solid }
  .gauge { forced-color-adjust: none }
}

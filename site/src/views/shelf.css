.shelf { margin-top: 1rem }
ul { display: grid; grid-template-columns: repeat(auto-fit, minmax(3.8rem, 1fr)); gap: 5px; max-width: 30rem; margin: 0; padding: 5px; border-radius: 4px; background: #6b4528; list-style: none }
li { display: grid; grid-template-columns: minmax(0, 1fr); margin: 0; padding-bottom: 0.35rem; background: #170b3a; color: #e6ddff; font-size: 0.85rem; line-height: 1.2; text-align: center }
small { color: #b8a8ee; font-size: 0.75rem }
svg { width: 100% }
text { fill: #55409c; font-size: 60px; text-anchor: middle }

@media (forced-colors: active) {
  svg { background: #170b3a }
}

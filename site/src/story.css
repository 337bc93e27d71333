.story, .verdict { display: grid; align-content: start; gap: 0.45rem; line-height: 1.35 }
h2 { font-size: 1.3rem }
.goal { font-size: 1.1rem; font-style: italic }
.hint { padding: 0.15rem 0.5rem; border-radius: 0.25rem; background: #fff0bf; font-size: 0.92rem }
.outcome { font-weight: 600 }

#go-on { min-width: 12.5rem; margin-left: auto; font-size: 1.05rem }

main.looking { display: flex; flex-direction: column; align-items: center; justify-content: center; gap: 1rem }
h1 { font-size: 1.6rem }
.unseen { visibility: hidden }

/* This has its room from the start, so that nothing moves when the button comes. */
.way-out { height: 3rem }

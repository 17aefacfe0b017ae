figure { margin: 0; padding: 0 1rem 0.5rem }
svg { display: block; width: 100%; max-height: 13vh; overflow: visible }
figcaption { margin: 0; color: inherit; font-size: 0.8rem; text-align: center }

.turtle { stroke: #ffffff38; stroke-width: 1.2; transition: opacity 400ms }
.turtle path { fill: transparent; transition: fill 400ms, stroke 400ms }

.alive { stroke: transparent }
.alive .skin { fill: #9fe3cf }
.alive .shell { fill: #e3ad5f }
.alive .scutes { stroke: #8a5a1e }

.newcomer:not(.alive) { opacity: 0 }

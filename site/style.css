@import "stet/look";

@palette { color: #b5321c; gray: warm }

/* The tablecloth. */
body {
  --stripe: rgb(255 255 255 / 0.055);
  background:
    radial-gradient(ellipse at 40% 45%, transparent 35%, rgb(0 0 0 / 0.4)),
    repeating-linear-gradient(0deg, var(--stripe) 0 44px, transparent 44px 88px),
    repeating-linear-gradient(90deg, var(--stripe) 0 44px, transparent 44px 88px),
    #1f4a3c;
  min-height: 100dvh;
}

canvas { display: block; width: min(100vw, 100dvh) }

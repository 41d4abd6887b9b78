.scenery {
  position: absolute;
  inset: 0;
  z-index: -1;
  display: grid;
  grid-template: var(--horizon) 1fr / 100%;
  overflow: hidden;
}

svg { display: block; width: 100%; height: var(--horizon); }

.sky {
  background:
    radial-gradient(ellipse 34% 95% at calc(50% - var(--horizon)) 100%, #ffb469, #e0708066 55%, transparent),
    linear-gradient(#141a4a, #3b2f75 55%, #93528c);
}

.star { fill: #fff; opacity: 0.55; }
.setting-sun { fill: #ffe6a8; filter: drop-shadow(0 0 18px #ffc66b); }
.crescent { fill: #e4f2ff; filter: drop-shadow(0 0 10px var(--moon)); }
.far-hills { fill: #3a2f6c; }
.near-hills { fill: #211f52; }
.pines { fill: #10143a; }

.water {
  position: relative;
  border-top: 1px solid #ffd9b038;
  background: linear-gradient(#5d3f7c, #2a2c6a 110px, #14214f 320px, #091029);
}

.reflection { scale: 1 -1; opacity: 0.55; filter: blur(1px); }
.glint { fill: var(--side); }
.wavelets { position: absolute; inset: 0; height: 100%; fill: #b9c6ff; opacity: 0.11; animation: drift 14s ease-in-out infinite alternate; }

.firefly {
  position: absolute;
  width: 4px;
  height: 4px;
  border-radius: 50%;
  background: #fff;
  box-shadow: 0 0 9px 4px var(--side);
  opacity: 0;
  animation: rise ease-in infinite;
}

@keyframes rise { 20%, 70% { opacity: 0.9; } to { translate: 30px -32vh; } }
@keyframes drift { from { translate: -14px; } to { translate: 14px; } }

/* A high-contrast theme's words and buttons need its own plain background. */
@media (forced-colors: active) { .scenery { display: none; } }

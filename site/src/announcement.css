/* The view around it sets --headline-color for good news or bad. */
strong { color: var(--headline-color); font: 700 1.15rem / 1.25 var(--font-heading); }
p { margin: 0.15rem 0 0; font-size: 0.92rem; line-height: 1.35; }

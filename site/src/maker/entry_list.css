ul { display: grid; gap: 0.15rem; margin: 0 -0.4rem; padding: 0; list-style: none; }

li { display: grid; align-items: center; gap: 0.25rem 0.4rem; margin: 0; padding: 0.2rem 0.4rem; border-radius: 0.6rem; }
li.marked { background: #ffdcd4; }

.fault { grid-column: 1 / -1; margin: 0; color: #9c241b; font-size: 0.88rem; font-weight: 700; line-height: 1.25; }
.add { margin-top: 0.4rem; border: 2px dashed #a8997a; background: none; box-shadow: none; }

# Notes

## Open questions about the spec
- **Which parts "lost visible pixels"?** We take it literally: a part loses a pixel if the uncut
  picture shows it there, and the surface that it shows is gone. So a part that's cut, but was
  wholly hidden behind a panel, isn't listed. A technician may want those too, so `--list-hidden`
  adds them. Should that be the default?
- **Is an outlined part on the list?** It isn't cut away, but it does lose its visible pixels. We
  list it, marked `outlined` in place of `cut`.
- **When does an uncuttable part "block the view"?** We say when it's in front of the chosen part
  at one pixel or more. All of it is then an outline. Otherwise it's solid, even inside the funnel.

## Rules that must always hold
1. The part I asked for is never cut, and every pixel of its silhouette shows it.
2. Only what lies in front of the funnel is cut away. Everything else is drawn.
3. A cut part looks solid: its wall is capped just where the funnel passes through it.
4. An uncuttable part is never cut. It's a faint outline if it blocks my view, and solid if not.
5. The list names exactly the parts that lost visible pixels.
6. A damaged or open mesh is refused with a reason, and never drawn wrongly.
7. The picture never overwrites one of my meshes.

## Other rules that a user would notice
- The chosen part counts as 1/64 of a pixel's width nearer than it is, so a part that only touches
  it is never in front of it.

# Notes

## Open questions about the spec
- **Does "inside a camera's view" mean wholly inside?** We list every object whose box has any point
  in the view, since an editor has to draw a bridge that's only partly on screen.
- **What's stored with a box?** The spec names only the box. We store it under a number that the
  editor chooses, and leave models and other properties to the editor.
- **How large is "enormous", and how fine is a nudge?** We take 10,000 km from the origin along each
  axis, in whole millimetres, so that the geometry is exact.

## Rules that must always hold
1. An object always lies wholly inside its cube's loose bounds.
2. A move that keeps an object inside those bounds never re-files it, and changes just one page.
3. A query lists exactly the objects that testing every box would.
4. After a kill or a power cut, a group has moved entirely or stayed put. If the command said that
   it moved, it has.
5. No object is lost, doubled or changed, except as a command asked. A refused command changes
   nothing.
6. A damaged page is reported, and never read as scenery.

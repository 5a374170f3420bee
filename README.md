# The Hedge Grows Back

A race through a maze where every gap you cut makes another passage close. SPEC.md has the idea.

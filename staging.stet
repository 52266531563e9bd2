// Stages a scene so that every signed line stays visible.

.anchors :global(td) { height: auto; padding-block: 0.35rem; }

@media screen and (max-width: 26rem) {
  .anchors :global(th), .anchors :global(td) { padding-inline: 0.15rem; }
}

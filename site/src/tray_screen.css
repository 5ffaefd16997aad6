.doorway { justify-items: center; align-items: center; text-align: center; --weight-size: 4rem }
.doorway > :global(.tray-picture) { width: 100%; padding-top: 3rem }
.doorway > .primary { justify-self: center; align-self: center }

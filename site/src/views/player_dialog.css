.segmented { display: flex }
.segmented button { flex: auto; padding-inline: 0.25rem }

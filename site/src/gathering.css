.seats > li { align-items: center; gap: 0.75rem }
.invitation { display: block; padding: 0.6rem 0.75rem; user-select: all }

.picker { flex: 1 1 14rem; width: 100%; min-width: 0 }

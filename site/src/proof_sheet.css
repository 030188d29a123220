.segmented { flex-wrap: wrap; max-width: 100%; height: auto }

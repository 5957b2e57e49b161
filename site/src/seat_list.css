.seated { display: flex; flex: 1; align-items: center; gap: .6rem }

.workspace { align-items: start }
header { display: flex; flex-wrap: wrap; gap: .5rem; align-items: center; justify-content: space-between }
h2 { margin: 0; font-size: 1.4rem }
p { margin: 0 }

# Five cards, with their labels.
card login   web
card billing api
card search  web api
card banner  web done
card export  api

squad front web -done   # sees login and search
squad back  api
squad leads             # sees everything

drag front search top
drag back  export before billing
drag leads banner after search

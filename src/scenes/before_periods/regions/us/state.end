
1068064056 2785 9 2 1655
